# pairings

Pairs up items for the greatest total weight or the most pairs, with a certificate that the result is optimal.
