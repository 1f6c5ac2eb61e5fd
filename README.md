# Store Backlog Deadlines
An HTTP service that predicts when unsent records on disconnected supermarket servers will become late or be overwritten, and ranks stores for a technician's visit.
