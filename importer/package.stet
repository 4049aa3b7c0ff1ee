stet 55

// The scripts in test/ copy this folder's files into a project that imports the package. This file
// keeps them out of the package's own checks.
