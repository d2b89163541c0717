.run { white-space: nowrap; }
