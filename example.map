# A made-up government building. Each place has a name and a floor.
entrance street 0
place lobby 0
place landing-1 1
place landing-2 2
office enquiries 0
office registry 1
office pensions 2
office archive 3

ramp front-ramp street lobby
corridor lobby enquiries
corridor landing-1 registry
corridor landing-2 pensions

# Only lift-a goes up to the second floor, and nothing but stairs goes to the third.
elevator lift-a lobby landing-1 landing-2
elevator lift-b lobby landing-1
stairs street lobby landing-1 landing-2 archive
