// Tracks a truck driver's driving and rest limits, and says where and when to stop.

import ./src/advice
