# Helpful Votes Without Cliques

An HTTP book review service that ranks reviews by helpful votes, and discounts the votes of groups
who mostly vote for each other or descend on a target together.
