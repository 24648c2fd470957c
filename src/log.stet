// What whiledark is doing, on standard error.
import system

pub fn line(message: Str) { Log.line("{system.unquoted_line(message)}") }
