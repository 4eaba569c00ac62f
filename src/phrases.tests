expect excerpt("1 +\n\t2") == "1 + 2"
expect excerpt("{"1".repeat(50)} + {"2".repeat(50)}") == "{"1".repeat(32)} ... {"2".repeat(32)}"
