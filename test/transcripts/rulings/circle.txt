stations north south
household Rivera Ann Ben
at north move F1 for Ann from Elm to Pine on 2027-01-10
at south move F2 for Ann from Elm to Ash on 2027-01-12
at north move F3 for Ann from Quay to Fen on 2027-01-10
at south move F4 for Ann from Quay to Mill on 2027-01-12
settle
#> Settled after 3 rounds.

at north rule R1 for Ann from Elm to Quay on 2027-01-15
at north holds on 2027-01-15
#> Holds on 2027-01-15
#>   north: 2 holds
#>     Ann at Elm: concurrent orders F3, F4 lead different ways from Quay
#>     Ann at Quay: concurrent orders F3, F4 lead different ways from Quay

at north rule R2 for Ann from Quay to Elm on 2027-01-15
at north sort Ann at Elm on 2027-01-15
#> Letter for Ann at Elm, sorted on 2027-01-15
#>   north: HOLD for a supervisor: ruling R1 leads in a circle
#>     From Elm:
#>       F1 (Ann moves to Pine on 2027-01-10): conflicts with F2
#>       F2 (Ann moves to Ash on 2027-01-12): conflicts with F1
#>     Ruling R1 (Elm to Quay from 2027-01-15): followed
#>     From Quay:
#>       F3 (Ann moves to Fen on 2027-01-10): conflicts with F4
#>       F4 (Ann moves to Mill on 2027-01-12): conflicts with F3
#>     Ruling R2 (Quay to Elm from 2027-01-15): followed
#>     From Elm:
#>       F1 (Ann moves to Pine on 2027-01-10): conflicts with F2
#>       F2 (Ann moves to Ash on 2027-01-12): conflicts with F1
#>     Ruling R1 (Elm to Quay from 2027-01-15): already followed

at north rule R3 for Ann from Quay to Quay on 2027-01-16 through 2027-01-16
at north sort Ann at Elm on 2027-01-16
#> Letter for Ann at Elm, sorted on 2027-01-16
#>   north: DELIVER to Quay
#>     From Elm:
#>       F1 (Ann moves to Pine on 2027-01-10): conflicts with F2
#>       F2 (Ann moves to Ash on 2027-01-12): conflicts with F1
#>     Ruling R1 (Elm to Quay from 2027-01-15): followed
#>     From Quay:
#>       F3 (Ann moves to Fen on 2027-01-10): conflicts with F4
#>       F4 (Ann moves to Mill on 2027-01-12): conflicts with F3
#>     Ruling R2 (Quay to Elm from 2027-01-15): replaced by R3
#>     Ruling R3 (Quay to Quay from 2027-01-16 through 2027-01-16): followed

at north holds on 2027-01-17
#> Holds on 2027-01-17
#>   north: 2 holds
#>     Ann at Elm: ruling R1 leads in a circle
#>     Ann at Quay: ruling R2 leads in a circle

#> Network: 3 rounds, 14 packets sent, 0 lost, 0 duplicated, 0 crashes.
