This stands in for scan 1.
