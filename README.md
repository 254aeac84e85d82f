# novelty
A Stet package that directs effort among sources by each one's chance of yielding something never
seen before, and says when further searching has stopped being worthwhile.
