expect hanging_rows("1. ", "{"a".repeat(73)} b c") == ["1. {"a".repeat(73)} b", "   c"]
