# spines
Divides a sorted list into similar-sized ranges with the shortest labels that tell them apart, like
the spines of an encyclopedia.
