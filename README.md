# Frozen Assembly Sequence Changes

An HTTP service that reviews requests to reorder cars on an assembly line, and seeks consent from the stations and suppliers that each change would disturb.
