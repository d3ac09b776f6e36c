SHIPMENTS
#1 Hilltop: 4 seats and 1 spare, 575 W
  5 x OptiPlex 7010 from Northbank
    D1, D2, D3, D4, D5
  5 x Dell E190 from City Library
    M1, M2, M3, M4, M5

#3 Lakeside: 3 seats and 1 spare, 60 W
  4 x Chromebook 11 from City Library
    C1, C2, C3, C4

WAITING
#2 Market Road: needs 3 seats and 1 spare, waiting credit 2
  lacks 4 computers, for a set of Chromebook 11
  or else 30 W of power, for a set of ThinkPad T440

STILL IN STOCK
  4 x ThinkPad T440 from City Library
