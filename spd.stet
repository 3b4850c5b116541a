// Symmetric positive definite matrices, such as covariances and stiffnesses, as values with their
// own geometry.

pub module

part problem, symmetric, matrix

import ./numerics/cholesky
import ./numerics/square { Square }
