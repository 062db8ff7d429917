# change_feed

A Stet package that reads a producer's paged change feed and enforces its cursor promises.
