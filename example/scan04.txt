This stands in for scan 4.
