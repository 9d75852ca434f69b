stations north south
household Rivera Ann Ben
at north move F1 for Ann from Elm to Flat on 2027-01-01
at north stay F2 for Rivera from Elm to Flat on 2027-06-18 through 2027-06-30
at north move F3 for Rivera from Flat to Elm on 2027-06-24
at north sort Ann at Flat on 2027-06-23
#> Letter for Ann at Flat, sorted on 2027-06-23
#>   north: DELIVER to Flat
#>     From Flat:
#>       F3 (the Rivera household moves to Elm on 2027-06-24): not started yet

at north sort Ann at Elm on 2027-06-24
#> Letter for Ann at Elm, sorted on 2027-06-24
#>   north: DELIVER to Flat
#>     From Elm:
#>       F1 (Ann moves to Flat on 2027-01-01): followed
#>       F2 (the Rivera household stays at Flat from 2027-06-18 through 2027-06-30): overridden by Ann's own order
#>     From Flat:
#>       F3 (the Rivera household moves to Elm on 2027-06-24): the household was only visiting

at north sort Ann at Flat on 2027-09-01
#> Letter for Ann at Flat, sorted on 2027-09-01
#>   north: DELIVER to Flat
#>     From Flat:
#>       F3 (the Rivera household moves to Elm on 2027-06-24): the household was only visiting

at north sort Ben at Elm on 2027-06-24
#> Letter for Ben at Elm, sorted on 2027-06-24
#>   north: DELIVER to Elm
#>     From Elm:
#>       F2 (the Rivera household stays at Flat from 2027-06-18 through 2027-06-30): ended by the return home from Flat on 2027-06-24 (F3)

at north sort Ben at Flat on 2027-09-01
#> Letter for Ben at Flat, sorted on 2027-09-01
#>   north: DELIVER to Elm
#>     From Flat:
#>       F3 (the Rivera household moves to Elm on 2027-06-24): followed
#>     From Elm:
#>       F2 (the Rivera household stays at Flat from 2027-06-18 through 2027-06-30): over

at north move F4 for Ann from Flat to Elm on 2027-10-01
at north sort Ann at Flat on 2027-10-01
#> Letter for Ann at Flat, sorted on 2027-10-01
#>   north: DELIVER to Elm
#>     From Flat:
#>       F3 (the Rivera household moves to Elm on 2027-06-24): the household was only visiting
#>       F4 (Ann moves to Elm on 2027-10-01): followed
#>     From Elm:
#>       F1 (Ann moves to Flat on 2027-01-01): ended by the return home from Flat on 2027-10-01 (F4)
#>       F2 (the Rivera household stays at Flat from 2027-06-18 through 2027-06-30): over

#> Network: 0 rounds, 0 packets sent, 0 lost, 0 duplicated, 0 crashes.
