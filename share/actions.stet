// The things that a role may be allowed to do. src/access.stet says who may do which.
pub type Action = inquire | read_rulebook | rule | work_desk | manage_people
