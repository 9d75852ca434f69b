stations north south
household Rivera Ann Ben
# Ann's stay is entered again, shorter.
at NORTH stay F1 for ann from "1 King's Rd" to "Lodge #2" on 2027-12-18 through 2027-12-27
at north stay F2 for ANN from "1  king's RD " to "lodge #2" on 2027-12-18 through 2027-12-22  # Five days.
at north sort ann at "1 KING'S RD" on 2027-12-22
#> Letter for Ann at 1 King's Rd, sorted on 2027-12-22
#>   north: DELIVER to Lodge #2
#>     From 1 King's Rd:
#>       F1 (Ann stays at Lodge #2 from 2027-12-18 through 2027-12-27): replaced by F2
#>       F2 (Ann stays at Lodge #2 from 2027-12-18 through 2027-12-22): followed
#>     From Lodge #2: no orders

at north sort ann at "1 KING'S RD" on 2027-12-23
#> Letter for Ann at 1 King's Rd, sorted on 2027-12-23
#>   north: DELIVER to 1 King's Rd
#>     From 1 King's Rd:
#>       F1 (Ann stays at Lodge #2 from 2027-12-18 through 2027-12-27): replaced by F2
#>       F2 (Ann stays at Lodge #2 from 2027-12-18 through 2027-12-22): over

#> Network: 0 rounds, 0 packets sent, 0 lost, 0 duplicated, 0 crashes.
