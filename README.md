# Belt promotion eligibility

An HTTP service on Postgres that tells a martial arts school who is ready for promotion.
