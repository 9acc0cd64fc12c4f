line 17: refused: point 104 was shot before setup C had a reference direction
line 19: refused: point 101 is already taken by line 8, which stands; this line puts it 47.638 away
line 21: corrected: setup B, which recomputes points 11, 103

point 11 "traverse nail" moves 101.074 (north +98.881, east +20.927, up +0.702)
  leftover station: setup B used the one from line 5
  leftover direction: setup B used the one from line 6
point 101 "SW corner" moves 90.522 (north +27.275, east -86.315, up +0.392)
  reused number: line 19 overwrote point 101
  leftover station: setup B used the one from line 5, carried through point 11
  leftover direction: setup B used the one from line 6, carried through point 11
point 102 "NW corner" moves 0.800 (north +0.000, east +0.000, up +0.800)
  leftover target height: setup A used the one from line 8
point 103 "SE corner" moves 81.431 (north +6.936, east +81.132, up +0.702)
  leftover station: setup B used the one from line 5
  leftover direction: setup B used the one from line 6
point 104 "NE corner" is refused; the old module put it at north 5000.009, east 5058.877
  leftover direction: setup C used the one from line 6
  leftover station: setup B used the one from line 5, carried through point 11
  leftover direction: setup B used the one from line 6, carried through point 11

Points that differ from the old module's: 5 of 8
