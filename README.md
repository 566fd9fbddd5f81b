# Reigns of the High Score

An HTTP service on Postgres that keeps the records of homebrew games, and works out who held each
one and for how long.
