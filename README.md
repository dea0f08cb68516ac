# together
Counts the pairs and triples of items that occur together in a stream of baskets, by lossy counting.
