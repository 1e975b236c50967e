This stands in for scan 6.
