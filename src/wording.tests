expect [-12, 0, 3].map(amount => signed(amount)) == ["-12", "0", "+3"]
