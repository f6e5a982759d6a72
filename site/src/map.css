.map { overflow: visible }
