# Night Bus Meal Reliefs

An HTTP service that books night bus drivers' meal breaks as chains of takeovers. SPEC.md has the brief.
