}ΰ+²x7ƒβ9¦’ϊΦTύκ¶E­δHρ~ί'ΐύΰ»	3hZ¦