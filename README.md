# Small Counts Withheld

A TCP server that blanks small counts in statistical tables. Each line that it reads is a table in JSON, and it answers with the table and its totals.
