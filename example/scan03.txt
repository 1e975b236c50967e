This stands in for scan 3.
