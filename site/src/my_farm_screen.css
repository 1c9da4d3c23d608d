.story { min-height: 8rem }
