stations north south
household Rivera Ann Ben
at north move F1 for Ann from Elm to Flat on 2027-01-01
at north move F2 for Rivera from Elm to Pine on 2027-02-01
at north move F3 for Rivera from Pine to Flat on 2027-03-01
at north move F4 for Rivera from Flat to Elm on 2027-04-01
at south move F5 for Rivera from Flat to Pine on 2027-04-01
settle
#> Settled after 3 rounds.

at north move F6 for Rivera from Flat to Elm on 2027-04-01
at north sort Ann at Pine on 2027-05-01
#> Letter for Ann at Pine, sorted on 2027-05-01
#>   north: DELIVER to Elm
#>     From Pine:
#>       F3 (the Rivera household moves to Flat on 2027-03-01): followed
#>     From Flat:
#>       F4 (the Rivera household moves to Elm on 2027-04-01): replaced by F6
#>       F6 (the Rivera household moves to Elm on 2027-04-01): followed
#>       F5 (the Rivera household moves to Pine on 2027-04-01): replaced by F6
#>     From Elm:
#>       F1 (Ann moves to Flat on 2027-01-01): ended by the return home from Flat on 2027-04-01 (F6)
#>       F2 (the Rivera household moves to Pine on 2027-02-01): Ann was living elsewhere

at north sort Ben at Pine on 2027-05-01
#> Letter for Ben at Pine, sorted on 2027-05-01
#>   north: DELIVER to Elm
#>     From Pine:
#>       F3 (the Rivera household moves to Flat on 2027-03-01): followed
#>     From Flat:
#>       F4 (the Rivera household moves to Elm on 2027-04-01): replaced by F6
#>       F6 (the Rivera household moves to Elm on 2027-04-01): followed
#>       F5 (the Rivera household moves to Pine on 2027-04-01): replaced by F6
#>     From Elm:
#>       F2 (the Rivera household moves to Pine on 2027-02-01): ended by the return home from Flat on 2027-04-01 (F6)

#> Network: 3 rounds, 16 packets sent, 0 lost, 0 duplicated, 0 crashes.
