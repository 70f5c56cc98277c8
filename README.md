# Late usage deduplication

An HTTP service that counts each of a meter's usage records once, and bills a late one as an adjustment. SPEC.md describes it.
