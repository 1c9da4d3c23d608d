.lot-weight { white-space: nowrap }
