// The failure that ends a command with exit code 2.

// What the user gave can't be used.
pub data BadInput { message: Text }
