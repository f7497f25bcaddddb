// Residents of a shared apartment who look after themselves.

import ./src/needs
