stations north
household Rivera Ann Ben
at north move F1 for Ann from Elm to Flat on 2027-01-02
at north move F2 for Ann from Flat to Elm on 2027-01-04
at north move F3 for Ann from Office to Oak on 2027-01-08
at north move F4 for Rivera from Elm to Oak on 2027-01-10
holds on 2027-01-15
#> Holds on 2027-01-15
#>   north: 2 holds
#>     Ann at Elm: the orders don't show where Ann went from Elm
#>     Ann at Flat: the orders don't show where Ann went from Elm

at north cancel R2
at north rule R1 for Ann from Elm to Oak on 2027-01-15
at north rule R2 for Ann from Elm to Ash on 2027-01-15
sort Ann at Elm on 2027-01-15
#> Letter for Ann at Elm, sorted on 2027-01-15
#>   north: DELIVER to Oak
#>     From Elm:
#>       F1 (Ann moves to Flat on 2027-01-02): ended by the return home from Flat on 2027-01-04 (F2)
#>       F4 (the Rivera household moves to Oak on 2027-01-10): Ann was living elsewhere
#>     Ruling R1 (Elm to Oak from 2027-01-15): followed
#>     Ruling R2 (Elm to Ash from 2027-01-15): cancelled
#>     From Oak: no orders

at north cancel R1
holds on 2027-01-15
#> Holds on 2027-01-15
#>   north: 2 holds
#>     Ann at Elm: the orders don't show where Ann went from Elm
#>     Ann at Flat: the orders don't show where Ann went from Elm

#> Network: 0 rounds, 0 packets sent, 0 lost, 0 duplicated, 0 crashes.
