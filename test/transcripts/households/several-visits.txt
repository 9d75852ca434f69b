stations north south
household Rivera Ann Ben
at north stay F1 for Ann from Elm to Dorm on 2027-01-05 through 2027-06-15
at north stay F2 for Rivera from Elm to Dorm on 2027-02-10 through 2027-02-20
at north move F3 for Rivera from Dorm to Elm on 2027-02-14
at north stay F4 for Rivera from Elm to Dorm on 2027-03-10 through 2027-03-20
at north move F5 for Rivera from Dorm to Elm on 2027-03-20
at north sort Ann at Elm on 2027-04-01
#> Letter for Ann at Elm, sorted on 2027-04-01
#>   north: DELIVER to Dorm
#>     From Elm:
#>       F1 (Ann stays at Dorm from 2027-01-05 through 2027-06-15): followed
#>       F2 (the Rivera household stays at Dorm from 2027-02-10 through 2027-02-20): over
#>       F4 (the Rivera household stays at Dorm from 2027-03-10 through 2027-03-20): over
#>     From Dorm:
#>       F3 (the Rivera household moves to Elm on 2027-02-14): the household was only visiting
#>       F5 (the Rivera household moves to Elm on 2027-03-20): the household was only visiting

at north holds on 2027-04-01
#> Holds on 2027-04-01
#>   north: no holds

at north cancel F4
at north sort Ann at Dorm on 2027-04-01
#> Letter for Ann at Dorm, sorted on 2027-04-01
#>   north: DELIVER to Elm
#>     From Dorm:
#>       F3 (the Rivera household moves to Elm on 2027-02-14): the household was only visiting
#>       F5 (the Rivera household moves to Elm on 2027-03-20): followed
#>     From Elm:
#>       F1 (Ann stays at Dorm from 2027-01-05 through 2027-06-15): ended by the return home from Dorm on 2027-03-20 (F5)
#>       F2 (the Rivera household stays at Dorm from 2027-02-10 through 2027-02-20): over
#>       F4 (the Rivera household stays at Dorm from 2027-03-10 through 2027-03-20): cancelled

#> Network: 0 rounds, 0 packets sent, 0 lost, 0 duplicated, 0 crashes.
