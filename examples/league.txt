# The Vale League, 2027-28

dates: 2027-09-04 to 2027-11-27 weekly
spare: 2027-12-04, 2027-12-11
blocked: 2027-10-23

division: Premier
team: Ashford at Mill Lane
team: Birch Rovers at The Rec
team: Cedar Park at Hill Top
team: Deal Town at Seaside
team: Elm United at The Green
team: Fenwick at Fen Road

division: Division One
team: Ashford Reserves at Mill Lane
team: Birch Colts at The Rec
team: Gorse Hill at The Common
team: Holt at School Field
team: Ivybridge at Bridge Meadow

closed: Mill Lane on 2027-09-18
closed: Seaside on 2027-10-01 to 2027-10-14

derby: Ashford v Birch Rovers on 2027-10-30
