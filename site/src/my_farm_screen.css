.story { min-height: 8rem }
.choosers { overflow-wrap: anywhere }
