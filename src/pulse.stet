// Lets a page tell that it's still hearing from the server.
import server/backend { Now, User }

// This changes every five seconds. It doesn't take `db`, or it would tell when anyone saves.
export query beat(_user: User, now: Now) -> Int { now.ms() / 5000 }
