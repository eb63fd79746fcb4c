# Passport Appointment Reserves

Shares passport appointments between routine applicants and urgent travelers. See SPEC.md.
