// Who the supervisor is.
