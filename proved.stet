// This file is only here for its proofs.

import ./src/picture
