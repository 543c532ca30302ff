# Parcel Cage Closer

An HTTP service on Postgres that assigns scanned parcels to route cages, and seals cages into manifests.
