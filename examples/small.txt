dates: 2027-09-04 to 2027-10-09 weekly
spare: 2027-10-16, 2027-10-23

division: Village
team: Ash at Mill Lane
team: Birch at The Rec
team: Cedar at Mill Lane

closed: The Rec on 2027-09-18
