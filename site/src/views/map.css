.map { overflow: visible; }
