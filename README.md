# Classroom Ratio and Pickup Desk

An HTTP service on Postgres that tracks who is in each room of a child care center.
