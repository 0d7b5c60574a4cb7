# Household and travel passes

An HTTP service, written in Stet, that decides which devices may watch on a streaming subscription.
