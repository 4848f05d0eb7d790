# Trial encodes for each title

An HTTP service that orders short trial encodes of a film to find which picture sizes and data rates it deserves, and then commissions only those versions.
