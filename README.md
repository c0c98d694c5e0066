# New Data Under Old Charts

An HTTP service for a graphics desk, on Postgres. It replaces a dataset's table, and reattaches the charts that pointed to its rows and columns.
