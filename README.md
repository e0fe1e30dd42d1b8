# Deadlines Under Changing Rules

A patent docket: an HTTP service on Postgres that derives chains of filing deadlines, and shows which version of a rule governs each one and why.
