stations north south
household Rivera Ben Ann
at south sort Ben at oak on 2027-01-01
#> Letter for Ben at oak, sorted on 2027-01-01
#>   south: DELIVER to oak
#>     From oak: no orders

household Okafor Chidi
at north move F1 for Chidi from Pine to Ash on 2027-01-01
at north move F2 for Chidi from Ash to Pine on 2027-01-01
at north move F3 for Rivera from Elm to Oak on 2027-01-01
at north move F4 for Rivera from Oak to Elm on 2027-01-01
crash south
holds on 2027-01-01
#> Holds on 2027-01-01
#>   north: 6 holds
#>     Ben at oak: orders F4, F3 form a loop that dates can't resolve
#>     Ben at Elm: orders F3, F4 form a loop that dates can't resolve
#>     Ann at oak: orders F4, F3 form a loop that dates can't resolve
#>     Ann at Elm: orders F3, F4 form a loop that dates can't resolve
#>     Chidi at Pine: orders F1, F2 form a loop that dates can't resolve
#>     Chidi at Ash: orders F2, F1 form a loop that dates can't resolve
#>   south: down, and can't sort

at north holds on 2026-12-31
#> Holds on 2026-12-31
#>   north: no holds

#> Network: 0 rounds, 0 packets sent, 0 lost, 0 duplicated, 1 crash.
