# Markdowns That Spread

An HTTP service on Postgres that follows a markdown through a department store's price rules.
SPEC.md has the brief.
