stations north
household Rivera Ann Ben
at north move F1 for Ann from Elm to Dorm on 2027-01-01
at north move F2 for Ann from Dorm to Elm on 2027-02-01
at north move F3 for Ann from Office to Oak on 2027-03-01
at north move F4 for Rivera from Elm to Oak on 2027-04-01
at north sort Ann at Elm on 2027-03-31
#> Letter for Ann at Elm, sorted on 2027-03-31
#>   north: DELIVER to Elm
#>     From Elm:
#>       F1 (Ann moves to Dorm on 2027-01-01): ended by the return home from Dorm on 2027-02-01 (F2)
#>       F4 (the Rivera household moves to Oak on 2027-04-01): not started yet

at north sort Ann at Elm on 2027-04-01
#> Letter for Ann at Elm, sorted on 2027-04-01
#>   north: HOLD for a supervisor: the orders don't show where Ann went from Elm
#>     From Elm:
#>       F1 (Ann moves to Dorm on 2027-01-01): ended by the return home from Dorm on 2027-02-01 (F2)
#>       F4 (the Rivera household moves to Oak on 2027-04-01): Ann was living elsewhere

at north sort Ann at Dorm on 2027-04-01
#> Letter for Ann at Dorm, sorted on 2027-04-01
#>   north: HOLD for a supervisor: the orders don't show where Ann went from Elm
#>     From Dorm:
#>       F2 (Ann moves to Elm on 2027-02-01): followed
#>     From Elm:
#>       F1 (Ann moves to Dorm on 2027-01-01): ended by the return home from Dorm on 2027-02-01 (F2)
#>       F4 (the Rivera household moves to Oak on 2027-04-01): Ann was living elsewhere

at north sort Ann at Office on 2027-04-01
#> Letter for Ann at Office, sorted on 2027-04-01
#>   north: DELIVER to Oak
#>     From Office:
#>       F3 (Ann moves to Oak on 2027-03-01): followed
#>     From Oak: no orders

at north sort Ben at Elm on 2027-04-01
#> Letter for Ben at Elm, sorted on 2027-04-01
#>   north: DELIVER to Oak
#>     From Elm:
#>       F4 (the Rivera household moves to Oak on 2027-04-01): followed
#>     From Oak: no orders

#> Network: 0 rounds, 0 packets sent, 0 lost, 0 duplicated, 0 crashes.
