// A machine works on one carrier at a time. Any machine in a group can do that group's steps.
import ./names { Name }

pub data Machine { group: Name }
