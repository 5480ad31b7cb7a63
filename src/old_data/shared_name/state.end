
708013366 22412 29 2 5056
