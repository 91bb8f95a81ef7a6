import ./grammar { Mark }

expect Mark.all.all(mark => keyword(mark) == mark.name)
expect [-12, 0, 3].map(amount => signed(amount)) == ["-12", "0", "+3"]
