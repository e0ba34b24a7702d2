# Bridge Owner Consents

An HTTP service on Postgres that gets the consent of the counties and railways whose bridges an abnormal load will cross.
