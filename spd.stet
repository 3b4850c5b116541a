// Symmetric positive definite matrices, such as covariances and stiffnesses, as values with their
// own geometry.

pub module

part symmetric, matrix, powers, distance, paths, means, order
part reading, repair, trusted, correlations, decimals

import ./numerics/average
import ./numerics/cholesky
import ./numerics/completion { Completion }
import ./numerics/decimal { Places }
import ./numerics/descent { Descent }
import ./numerics/eigen { Spectrum }
import ./numerics/groups { Groups, are_groups, are_together }
import ./numerics/karcher
import ./numerics/lattice { Lattice }
import ./numerics/pair { Pair }
import ./numerics/singular { Ellipsoid }
import ./numerics/square { Square }
import ./numerics/units { Units, correlation }
import ./problem

pub type Problem = problem.Problem
pub type Position = problem.Position
