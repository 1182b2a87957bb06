skill,recognized,flows_into_next
layout,yes,no
back handspring,yes,yes
layout,yes,no
switch leap,yes,yes
back tuck,yes,no
ring leap,no,no
front aerial,yes,no
split jump,yes,no
double pike,yes,no
