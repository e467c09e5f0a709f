# Redrawn Sales Territories

An HTTP service on Postgres that decides who earns each deal when territories are redrawn and representatives move while the deal is still open.
