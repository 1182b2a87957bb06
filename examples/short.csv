skill,recognized,flows_into_next
back handspring,yes,yes
layout,yes,yes
pose,yes,yes
switch leap,yes,yes
front aerial,yes,no
switch leap,yes,no
split jump,no,no
