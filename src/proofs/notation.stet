part of notation

// `verdict` takes every plan that `design` can write, and reads it as the same plan.
pub proof fn reads_back(plan: Plan) { claim read(write(plan)) == plan }
