Heights are above mean sea level.
